.track { fill: none; stroke: #ffffff80; stroke-width: 0.12; stroke-dasharray: 0 0.45; stroke-linecap: round }
.contact-mark { fill: #ff5d4730; stroke: #ff5d47; stroke-width: 0.12 }
.ghost-hull { fill: none; stroke: #ffffff33; stroke-width: 0.06; stroke-linejoin: round }
