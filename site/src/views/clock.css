.clock { display: block; width: 100%; overflow: visible }
.enamel { fill: #f6eedc }
.letter { fill: #211a14 }
