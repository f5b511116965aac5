.shoot { position: relative; display: grid; gap: 10px; align-content: start; border-top: 4px solid var(--job) }
.shoot:hover { box-shadow: 0 4px 18px rgb(0 0 0 / 0.1) }
.shoot > .row { justify-content: space-between }
.shoot a { color: var(--job); text-decoration: none }
.shoot a::after { content: ""; position: absolute; inset: 0 }
.roles { margin: 0; padding: 0 }
.roles li { display: flex; justify-content: space-between; gap: 12px; margin: 0; padding-block: 6px; border-top: 1px solid var(--border) }
