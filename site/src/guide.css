footer { display: flex; flex-wrap: wrap; gap: 2rem 3rem; align-items: start }
section { display: grid; flex: 2 1 20rem; gap: 0.6rem }
.keys { flex: 1 1 14rem }
p { max-width: 38rem; margin: 0; line-height: 1.6 }

@media (width < 44rem) {
  .keys { display: none }
}
