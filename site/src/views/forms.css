input, textarea { width: 100%; font-size: 1rem }
textarea { min-height: 6rem; max-height: 35dvh }

header { display: flex; align-items: center; justify-content: space-between; gap: 0.4rem }
header h2 { margin: 0 }
.withdraw { height: 2.75rem; border: 1px solid var(--border); background: none }
