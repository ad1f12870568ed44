<style>
text { font-family: Helvetica, Arial, "Liberation Sans", sans-serif; fill: #23272e }
.title { font-size: 28px; font-weight: bold }
.heading { font-size: 20px; font-weight: bold }
.name { font-size: 15px; font-weight: bold }
.plain { font-size: 13px }
.detail { font-size: 12px; fill: #555c66 }
.remark { font-size: 12px; font-style: italic; fill: #9a3b14 }
.number { font-size: 12px; font-weight: bold; text-anchor: middle }
.reversed { fill: #fff }
.fork text { fill: currentColor; font-weight: bold }
.paper { fill: #fffdf8 }
.spine { fill: none; stroke: currentColor; stroke-width: 6; stroke-linecap: round }
.branch { fill: none; stroke: currentColor; stroke-width: 2; stroke-linecap: round }
.ring { fill: #fffdf8; stroke: currentColor; stroke-width: 2.5 }
.solid { fill: currentColor }
.card { fill: #e3f2ee; stroke: #1f7a68; stroke-width: 1.5 }
.middle { text-anchor: middle }
.tray { fill: #ddd6c6; stroke: #b9b09a }
.compartment { fill: #fffdf8; stroke: #a87410; stroke-width: 1.5 }
.leader { stroke: #a87410; stroke-width: 1.5; stroke-dasharray: 1 5; stroke-linecap: round }
.metal { fill: #e6c274; stroke: #6b4a08 }
.thread { stroke: #6b4a08 }
.hole { fill: #fffdf8; stroke: #6b4a08 }
.shaded { fill: #f4efe3 }
.picture { fill: #fff; stroke: #23272e; stroke-width: 1.5; stroke-linejoin: round }
.glass { fill: #a9cbe8 }
.tick { fill: #fff; stroke: #555c66; stroke-width: 1.2 }
.black { color: #23272e }
.blue { color: #2563b0 }
.purple { color: #8347ad }
.pink { color: #b0357a }
.brass { color: #a87410 }
.green { color: #1f7a68 }
.red { color: #c8321e }
</style>
