.requests { display: grid; gap: 1rem }
.request { display: grid; gap: 1rem 1.5rem; align-items: start; overflow-wrap: anywhere }
.announcement p { margin: 0 0 .125rem }
@media (min-width: 40rem) {
  .request { grid-template-columns: 13rem minmax(0, 1fr) }
}
