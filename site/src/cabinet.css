.felt { fill: var(--felt) }
.glass { fill: #d5fff10f; stroke: #d5fff133; stroke-width: 2 }
.crown { fill: none; stroke: #d9ab4a; stroke-width: 2.5 }
.clapper { fill: #b98526 }
.rim { stroke: #7c5212; stroke-width: 0.8 }
