<svg xmlns="http://www.w3.org/2000/svg" width="400" height="364" viewBox="0 0 400 364">
<title>A String of Pearls: hard · 5 × 5 · seed 1</title>
<rect width="400" height="364" fill="#761f38"/>
<g font-family="Georgia, serif" text-anchor="middle" fill="#f3dca4">
<text x="200" y="40" font-size="22" font-style="italic">A String of Pearls</text>
<text x="200" y="63" font-size="13">hard · 5 × 5 · seed 1</text>
</g>
<g transform="translate(80 84)">
<defs>
<radialGradient id="white-1323816427650740782" cx="0.42" cy="0.4" r="0.62" fx="0.33" fy="0.28">
<stop offset="0.1" stop-color="#ffffff"/><stop offset="0.4" stop-color="#f6eee4"/>
<stop offset="0.8" stop-color="#c9b6b4"/><stop offset="1" stop-color="#efdcdc"/>
</radialGradient>
<radialGradient id="black-1323816427650740782" cx="0.42" cy="0.4" r="0.62" fx="0.33" fy="0.28">
<stop offset="0.04" stop-color="#f0f8f6"/><stop offset="0.25" stop-color="#587072"/>
<stop offset="0.72" stop-color="#0e1218"/><stop offset="1" stop-color="#4c5670"/>
</radialGradient>
</defs>
<path d="M48 0v240M96 0v240M144 0v240M192 0v240M0 48h240M0 96h240M0 144h240M0 192h240" fill="none" stroke="#8a3049"/>
<rect width="240" height="240" fill="none" stroke="#a9605c" stroke-width="2.5"/>
<defs><path id="string-1323816427650740782" d="M24 38Q24 24 38 24L202 24Q216 24 216 38L216 202Q216 216 202 216L182 216Q168 216 168 202L168 86Q168 72 154 72L86 72Q72 72 72 86L72 106Q72 120 86 120L106 120Q120 120 120 134L120 202Q120 216 106 216L38 216Q24 216 24 202Z" pathLength="1152"/></defs>
<g fill="none" stroke-linecap="round">
<use href="#string-1323816427650740782" x="1.5" y="2.5" stroke="#2e0813" stroke-width="7" opacity="0.5"/>
<use href="#string-1323816427650740782" stroke="#e3b95a" stroke-width="2"/>
<g stroke-dasharray="0 8">
<use href="#string-1323816427650740782" stroke="#9a6c1e" stroke-width="7"/>
<use href="#string-1323816427650740782" x="-0.4" y="-0.5" stroke="#e3b95a" stroke-width="5.2"/>
<use href="#string-1323816427650740782" x="-1" y="-1.2" stroke="#fff6d8" stroke-width="2"/>
</g>
</g>
<circle cx="26" cy="27" r="15" fill="#2e0813" opacity="0.5"/>
<circle cx="24" cy="24" r="15" fill="url(#black-1323816427650740782)"/>
<circle cx="122" cy="75" r="15" fill="#2e0813" opacity="0.5"/>
<circle cx="120" cy="72" r="15" fill="url(#white-1323816427650740782)"/>
<circle cx="170" cy="171" r="15" fill="#2e0813" opacity="0.5"/>
<circle cx="168" cy="168" r="15" fill="url(#white-1323816427650740782)"/>
<circle cx="122" cy="219" r="15" fill="#2e0813" opacity="0.5"/>
<circle cx="120" cy="216" r="15" fill="url(#black-1323816427650740782)"/>
</g>
</svg>
