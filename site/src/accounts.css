.accounts { display: grid; grid-template-columns: 1fr 1fr; gap: 22px; font-variant-numeric: tabular-nums }
dl, dd { margin: 0 }
dl { display: flex; flex-direction: column; gap: 2px }
dt { color: inherit; font: inherit }
dl > div { display: flex; justify-content: space-between }
dl > div:last-child { margin-top: auto; border-top: 1px solid; border-bottom: 3px double; font-weight: 700 }
