.permission {
  flex: none;
  gap: 0.125rem;
  height: 1.625rem;
  min-height: 0;
  padding: 0 0.375rem 0 0.625rem;
  border: 1px solid transparent;
  border-radius: 1rem;
  box-shadow: none;
  font-size: 0.75rem;
  font-weight: 600;
}

.is-not_asked { border: 1px dashed var(--input); background: none; color: var(--muted-foreground) }
.is-full { background: var(--success-soft); color: var(--success) }
.is-voice_only, .is-picture_only { background: var(--warning-soft); color: var(--warning) }
.is-declined, .is-withdrawn { background: var(--destructive-soft); color: var(--destructive) }

.shot-name { overflow: hidden; max-width: 15rem; text-overflow: ellipsis; white-space: nowrap }
