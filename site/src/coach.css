.coach {
  display: flex;
  align-items: center;
  gap: 8px;
  margin-top: 6px;
  padding: 4px 6px 4px 12px;
  border-radius: 10px;
  background: color-mix(in srgb, var(--hint) 15%, transparent);
}

.coach > :global(svg) { flex: none; width: 18px; height: 18px; color: var(--hint) }
p { flex: 1 }
