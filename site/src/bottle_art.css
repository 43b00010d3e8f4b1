.bottle { flex: none; width: auto; height: var(--bottle-height, 8rem) }
.glass { fill: #33502f }
.foil { fill: #b8375f }
.bag { fill: #c9a06b }
.label { fill: var(--cream) }
.crease, .twine, .shine { fill: none; stroke-linecap: round }
.crease { stroke: #a9804d }
.twine { stroke: #5f4323; stroke-width: 2.5 }
.shine { stroke: #fff5; stroke-width: 2.5 }
text { fill: #4a1226; font: 700 23px var(--font-heading); text-anchor: middle }
.set_aside { filter: grayscale(1); opacity: 0.55 }
