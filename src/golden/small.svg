<svg xmlns="http://www.w3.org/2000/svg" width="1162" height="236" viewBox="-90 0 1162 236" font-family="monospace" font-size="13" fill="#1d2433" shape-rendering="crispEdges">
<pattern id="unknown" width="6" height="6" patternUnits="userSpaceOnUse"><rect width="6" height="6" fill="#ffffff"/><rect x="2" y="2" width="2" height="2" fill="#b4b9c2"/></pattern>
<pattern id="stripes" width="8" height="8" patternUnits="userSpaceOnUse" patternTransform="rotate(45)"><rect width="4" height="8" fill="#f03214" shape-rendering="auto"/></pattern>
<rect x="-90" width="1162" height="236" fill="#ffffff"/>
<text x="-66" y="34" font-size="18" font-weight="bold">Power domain residency</text>
<text x="-66" y="54" fill="#5b6474">1,200 µs in all. The axis counts from timestamp 0.</text>
<rect x="0" y="88" width="1" height="94" fill="#ccd1d9"/><text x="0" y="82" font-size="11" text-anchor="middle" fill="#5b6474">0 µs</text>
<rect x="166" y="88" width="1" height="94" fill="#ccd1d9"/><text x="166" y="82" font-size="11" text-anchor="middle" fill="#5b6474">200 µs</text>
<rect x="333" y="88" width="1" height="94" fill="#ccd1d9"/><text x="333" y="82" font-size="11" text-anchor="middle" fill="#5b6474">400 µs</text>
<rect x="500" y="88" width="1" height="94" fill="#ccd1d9"/><text x="500" y="82" font-size="11" text-anchor="middle" fill="#5b6474">600 µs</text>
<rect x="666" y="88" width="1" height="94" fill="#ccd1d9"/><text x="666" y="82" font-size="11" text-anchor="middle" fill="#5b6474">800 µs</text>
<rect x="833" y="88" width="1" height="94" fill="#ccd1d9"/><text x="833" y="82" font-size="11" text-anchor="middle" fill="#5b6474">1000 µs</text>
<rect x="1000" y="88" width="1" height="94" fill="#ccd1d9"/><text x="1000" y="82" font-size="11" text-anchor="middle" fill="#5b6474">1200 µs</text>
<g class="row" transform="translate(0 100)">
<text x="-66" y="18">soc</text>
<rect x="0" y="0" width="416" height="28" fill="#131f4a"><title>off for 500 µs in 0..500 µs</title></rect>
<rect x="416" y="0" width="167" height="28" fill="#dcf0cf"><title>on for 200 µs in 500..700 µs</title></rect>
<rect x="583" y="0" width="417" height="28" fill="#131f4a"><title>off for 500 µs in 700..1200 µs</title></rect>
<rect x="166" y="0" width="250" height="28" fill="url(#stripes)" pointer-events="none"/>
<rect x="166" y="28" width="250" height="6" fill="#f03214"><title>1 violation in 200..500 µs: soc asleep, cpu active</title></rect>
<rect x="583" y="0" width="2" height="28" fill="url(#stripes)" pointer-events="none"/>
<rect x="583" y="28" width="2" height="6" fill="#f03214"><title>1 violation in 700..701 µs: soc asleep, cpu active</title></rect>
<polygon points="584,28 590,38 578,38" fill="#f03214" shape-rendering="auto"><title>1 violation in 700..701 µs: soc asleep, cpu active</title></polygon>
</g>
<g class="row" transform="translate(0 146)">
<text x="-48" y="18">cpu</text>
<polyline points="-62,-22 -62,14 -52,14" fill="none" stroke="#9aa2b1"/>
<rect x="0" y="0" width="166" height="28" fill="url(#unknown)"><title>(unknown) for 200 µs in 0..200 µs</title></rect>
<rect x="166" y="0" width="418" height="28" fill="#dcf0cf"><title>on for 501 µs in 200..701 µs</title></rect>
<rect x="584" y="0" width="416" height="28" fill="#131f4a"><title>off for 499 µs in 701..1200 µs</title></rect>
<rect x="166" y="-6" width="250" height="6" fill="#f48f8a"><title>1 violation in 200..500 µs: soc asleep, cpu active</title></rect>
<rect x="583" y="-6" width="2" height="6" fill="#f48f8a"><title>1 violation in 700..701 µs: soc asleep, cpu active</title></rect>
</g>
<g transform="translate(0 200)">
<rect x="0" y="0" width="14" height="14" fill="#dcf0cf"/><text x="20" y="12">on (active)</text>
<rect x="132" y="0" width="14" height="14" fill="#131f4a"/><text x="152" y="12">off (depth 1)</text>
<rect x="280" y="0" width="14" height="14" fill="url(#unknown)"/><text x="300" y="12">(unknown)</text>
<rect x="396" y="0" width="14" height="14" fill="#f03214"/><text x="416" y="12">violation (parent)</text>
<rect x="584" y="0" width="14" height="14" fill="#f48f8a"/><text x="604" y="12">violation (child)</text>
</g>
</svg>
