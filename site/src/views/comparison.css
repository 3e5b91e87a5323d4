.choice {
  display: flex;
  flex-direction: column;
  align-items: start;
  justify-content: start;
  gap: 0.4rem;
  min-height: 11.5rem;
  padding: 0.85rem;
  border: 2px solid var(--primary-text);
  border-radius: 14px;
  background: var(--selected);
  overflow-wrap: anywhere;
  text-align: start;
  white-space: normal;
}

.choice small { color: var(--primary-text); font-weight: 700 }
.choice strong { font: 700 1.35rem / 1.15 var(--font-heading) }
.choice q { margin-top: auto; font-size: 0.95rem; font-style: italic }
