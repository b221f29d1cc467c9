.kinds { display: grid; grid-template-columns: 1fr 1fr; gap: 0.25rem }
.kinds button { display: flex; gap: 0.6rem; align-items: center; justify-content: start; padding: 0.4rem; border-radius: var(--radius); text-align: start }
.kinds button:hover { background: var(--secondary) }

.figures { display: grid; grid-template-columns: repeat(3, minmax(0, 1fr)); gap: 0.75rem; align-items: start }
.figures input { width: 100% }
output { font-weight: 600 }
