.thumbnail { width: 13rem; margin: 0; border-radius: 4px; background: #d3d8cf }
rect { fill: var(--ground) }
rect:not(.lake) { stroke: #0004; stroke-width: .04 }
circle { fill: #b01e8e }
