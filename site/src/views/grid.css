.mark {
  display: grid;
  place-content: center;
  width: 100%;
  height: 2.6rem;
  padding: 0;
  /* The clear border insets the color, while the whole cell still takes a tap. */
  border: solid transparent;
  border-width: 5px 2px;
  border-radius: 9px / 12px;
  background-clip: padding-box;
  font-size: 0.95rem;
}

.mark.disputed { background-color: var(--flag); color: var(--on-flag); font-weight: 700 }
.mark.blank { background-color: var(--secondary); color: var(--muted-foreground) }
.mark[aria-current="true"] { outline: 2px solid var(--primary-text); outline-offset: -2px }
