<style>
  text { font: 12px Helvetica, Arial, "Liberation Sans", sans-serif; fill: #1f2933 }
  a:hover text { text-decoration: underline }
  .heading { font-size: 24px; font-weight: bold }
  .name { font-size: 15px; font-weight: bold }
  .strong { font-weight: bold }
  .muted { fill: #66717e }
  .link { fill: #1d5fa8 }
  .middle { text-anchor: middle }
  .end { text-anchor: end }
  .paper { fill: #f2f4f7 }
  .card { fill: #fff; stroke: #dde2e8 }
  .grid { fill: none; stroke: #e9ecf0 }
  .baseline { fill: none; stroke: #9aa5b1 }
  .band { fill: #7fa6d6; fill-opacity: .22 }
  .dots { fill: none; stroke: #55677d; stroke-opacity: .65; stroke-width: 3.2; stroke-linecap: round }
  .large { stroke-width: 5.5 }
  .strays { fill: none; stroke: #b7791f; stroke-width: 1.2 }
  .level { fill: none; stroke: #12305a; stroke-width: 2 }
  .slower { color: #c8321e }
  .faster { color: #0b7d6c }
  .machine { color: #7444b8 }
  .ink { fill: currentColor }
  .wash { fill: currentColor; fill-opacity: .2 }
  .line { fill: none; stroke: currentColor }
  .dashed { stroke-dasharray: 3 3 }
  .faint { stroke-opacity: .45 }
  .flag { fill: #fff; stroke: currentColor }
</style>
