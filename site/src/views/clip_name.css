.clip-name {
  display: block;
  color: var(--muted-foreground);
  font: 0.8125rem/1.4 var(--font-time);
  overflow-wrap: anywhere;
}
