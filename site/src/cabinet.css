.felt { fill: var(--felt) }
.glass { fill: #d5fff10f; stroke: #d5fff133; stroke-width: 2 }
.crown { fill: none; stroke: #d9ab4a; stroke-width: 2.5 }
.clapper { fill: #b98526 }
.rim { stroke: #7c5212; stroke-width: 0.8 }

.ringing { animation: swing 1.8s ease-out; filter: drop-shadow(0 0 7px #ffd769) }

@keyframes swing {
  10% { rotate: 28deg }
  28% { rotate: -24deg }
  46% { rotate: 17deg }
  64% { rotate: -10deg }
  82% { rotate: 4deg }
}

@media (prefers-reduced-motion: reduce) {
  .ringing { animation: none }
}
