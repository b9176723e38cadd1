.days { display: grid; grid-template-columns: repeat(7, minmax(0, 1fr)); gap: .25rem }
@media (min-width: 56rem) {
  .days { grid-template-columns: repeat(21, minmax(0, 1fr)) }
}

a { display: grid; justify-items: center; gap: .125rem; width: auto; padding: .5rem 0; text-decoration: none }
a:hover, a[aria-current] { box-shadow: inset 0 0 0 2px }
strong { font-size: 1.0625rem }
