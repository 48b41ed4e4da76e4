footer { display: flex; flex-wrap: wrap; gap: .25rem; align-items: center; margin-top: 1.5rem }
p { margin: 0 auto 0 0; color: var(--muted-foreground); font-size: .8125rem }
label { display: flex; gap: .5rem; align-items: center; margin: 0 .5rem 0 0; font-size: .8125rem; white-space: nowrap }
select { width: auto }
