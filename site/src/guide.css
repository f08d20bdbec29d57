footer { display: flex; flex-wrap: wrap; gap: 2rem 3rem; align-items: start }
section { display: grid; flex: 2 1 20rem; gap: 0.6rem }
section:last-child { flex: 1 1 14rem }
p { max-width: 38rem; line-height: 1.6 }
