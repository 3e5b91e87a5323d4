.keys { display: grid; grid-template-columns: repeat(6, 1fr); gap: 0.3rem }

.keys button {
  min-width: 0;
  height: 3rem;
  padding: 0;
  font-size: 1.25rem;
  font-weight: 600;
}

.keys button[aria-pressed="true"] { background: var(--primary); color: var(--primary-foreground) }
.keys .blank { font-size: 0.8rem }
