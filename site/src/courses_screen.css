.stats { grid-template-columns: repeat(3, 1fr) }

.leg-bar { display: flex; gap: 2px; width: 6rem; height: .5rem }
.leg-bar > span { flex: 1; border-radius: 2px }
.cleared { background: #3f9150 }
.waiting { background: #e5a92e }
.blocked { background: #d04437 }
