.confirm-offer {
  position: absolute;
  inset: auto 0 0;
  display: flex;
  align-items: center;
  gap: 0.5rem;
  padding-inline: 0.875rem 0.5rem;
  background: #000d;
}

p { flex: none; display: grid; margin: 0; font-size: 0.8125rem; line-height: 1.25 }
strong { color: #f5be3c }
.spans { display: flex; gap: 0.375rem; overflow-x: auto; padding: 0.375rem; scrollbar-width: thin }
.spans button { flex: none; border-color: transparent; background: #f7f1e8; color: #14110f }
