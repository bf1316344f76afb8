<svg xmlns="http://www.w3.org/2000/svg" width="840" height="594" viewBox="0 0 840 594" font-family="Helvetica, Arial, 'Liberation Sans', sans-serif">
<title>Answer to case 1</title>
<rect width="840" height="594" fill="#fffaf0"/>
<rect x="16" y="16" width="808" height="562" rx="14" fill="none" stroke="#8a3b2a" stroke-width="3"/>
<path d="M16 84 V30 q0 -14 14 -14 H810 q14 0 14 14 V84 Z" fill="#8a3b2a"/>
<text x="48" y="61" font-size="28" font-weight="bold" fill="#fffaf0" text-anchor="start">Answer to case 1</text>
<text x="792" y="59" font-size="17" font-weight="normal" fill="#fffaf0" text-anchor="end">Find the False Coin</text>
<g class="paragraph" transform="translate(48 118) scale(1)">
<text x="0" y="0" font-size="17" font-weight="normal" fill="#2b2a33" text-anchor="start">These 2 coins look alike, but exactly one is false. It is a little heavier than a true coin.</text>
</g>
<text x="808" y="567" font-size="11" font-weight="normal" fill="#6f6a63" text-anchor="end">Seed 5</text>
<g class="slot" transform="translate(420 314) scale(1)">
<text x="0" y="-133" font-size="15" font-weight="normal" fill="#6f6a63" text-anchor="middle">Weighing 1</text>
<g class="balance" transform="translate(0 0) scale(1)">
<path d="M0 -28 L15 -4 H-15 Z" fill="#b08a5a"/>
<rect x="-36" y="-5" width="72" height="5" rx="2.5" fill="#7a5230"/>
<path d="M-62 -42 L62 -14" stroke="#7a5230" stroke-width="5" stroke-linecap="round"/>
<circle cy="-28" r="4.5" fill="#fffaf0" stroke="#7a5230" stroke-width="2.5"/>
<g class="pan" transform="translate(-62 -42) scale(1)">
<path d="M0 0 V-15" stroke="#7a5230" stroke-width="4" stroke-linecap="round"/>
<path d="M-50 -22 H50 Q46 -14 30 -14 H-30 Q-46 -14 -50 -22 Z" fill="#7a5230"/>
<g class="coin" transform="translate(0 -37) scale(1)">
<circle r="14" fill="#f29b7c" stroke="#5c4a26" stroke-width="1.2"/>
<circle r="11.3" fill="none" stroke="#fff" stroke-opacity="0.6"/>
<text x="0" y="5" font-size="14" font-weight="bold" fill="#2b2a33" text-anchor="middle">1</text>
</g>
</g>
<g class="pan" transform="translate(62 -14) scale(1)">
<path d="M0 0 V-15" stroke="#7a5230" stroke-width="4" stroke-linecap="round"/>
<path d="M-50 -22 H50 Q46 -14 30 -14 H-30 Q-46 -14 -50 -22 Z" fill="#7a5230"/>
<g class="coin" transform="translate(0 -37) scale(1)">
<circle r="14" fill="#f29b7c" stroke="#5c4a26" stroke-width="1.2"/>
<circle r="11.3" fill="none" stroke="#fff" stroke-opacity="0.6"/>
<text x="0" y="5" font-size="14" font-weight="bold" fill="#2b2a33" text-anchor="middle">2</text>
</g>
</g>
</g>
<text x="0" y="22" font-size="16" font-weight="bold" fill="#2b2a33" text-anchor="middle">right pan sinks</text>
<text x="0" y="41" font-size="14" font-weight="normal" fill="#2b2a33" text-anchor="middle">may be heavy: 2</text>
</g>
<g class="paragraph" transform="translate(48 414) scale(1)">
<text x="0" y="0" font-size="21" font-weight="bold" fill="#2b2a33" text-anchor="start">Coin 2 is heavy.</text>
</g>
<g class="paragraph" transform="translate(48 444) scale(1)">
<text x="0" y="0" font-size="16" font-weight="normal" fill="#6f6a63" text-anchor="start">No other possibility fits what the balance showed.</text>
</g>
<g class="row" transform="translate(420 516) scale(1.5)">
<g class="coin" transform="translate(-17 0) scale(1)">
<circle r="14" fill="#e4e2dc" stroke="#5c4a26" stroke-width="1.2"/>
<circle r="11.3" fill="none" stroke="#fff" stroke-opacity="0.6"/>
<text x="0" y="5" font-size="14" font-weight="bold" fill="#2b2a33" text-anchor="middle">1</text>
</g>
<g class="coin" transform="translate(17 0) scale(1)">
<circle r="14" fill="#f29b7c" stroke="#5c4a26" stroke-width="1.2"/>
<circle r="11.3" fill="none" stroke="#fff" stroke-opacity="0.6"/>
<text x="0" y="5" font-size="14" font-weight="bold" fill="#2b2a33" text-anchor="middle">2</text>
</g>
</g>
</svg>
