.key-tag { opacity: 0.8 }
.pointer { fill: #56608a }
.cap { fill: #e6e9fa }
.arrow { fill: none; stroke: #12152a; stroke-width: 1.6; stroke-linecap: round; stroke-linejoin: round }
