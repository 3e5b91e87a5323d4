input, textarea { width: 100%; font-size: 1rem }
textarea { min-height: 6rem; max-height: 35dvh }
