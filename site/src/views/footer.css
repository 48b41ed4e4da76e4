footer { display: flex; flex-wrap: wrap; gap: .25rem; align-items: center; margin-top: 1.5rem }
p { margin: 0 auto 0 0; color: var(--muted-foreground); font-size: .8125rem }
label { display: flex; flex: 1 0 100%; gap: .5rem; align-items: center; margin: 0 0 .5rem; font-size: .8125rem }
select { width: auto }
