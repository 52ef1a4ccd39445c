.releases { max-width: 60rem; margin-inline: auto }

.name {
  display: flex;
  align-items: center;
  gap: 0.625rem;
  line-height: 1.3;
  overflow-wrap: anywhere;
}

.name strong { display: block; font-weight: 600 }
.name small { font-weight: 400 }
