.picker { display: grid; gap: 4px; align-self: start; padding: 6px 10px 10px; border: 1px solid var(--border); border-radius: 10px; text-align: center }
.month { display: flex; align-items: center; justify-content: space-between }
.grid { display: grid; grid-template-columns: repeat(7, 1fr); gap: 3px }
.grid button { justify-content: center; height: 32px; border: 1.5px solid transparent; border-radius: 7px; text-align: center }
.grid button:hover:enabled { background: var(--accent) }
.grid button:disabled { opacity: 0.35 }
.grid button.current { border: 1.5px dashed var(--job, var(--primary)) }
.grid button[aria-pressed="true"]:enabled { background: var(--job, var(--primary)); color: var(--card); font-weight: 700 }
.picked { margin-top: 4px; font-weight: 600 }
