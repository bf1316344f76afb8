<svg xmlns="http://www.w3.org/2000/svg" width="840" height="594" viewBox="0 0 840 594" font-family="Helvetica, Arial, 'Liberation Sans', sans-serif">
<title>Make a plan</title>
<rect width="840" height="594" fill="#fffaf0"/>
<rect x="16" y="16" width="808" height="562" rx="14" fill="none" stroke="#1f5560" stroke-width="3"/>
<path d="M16 84 V30 q0 -14 14 -14 H810 q14 0 14 14 V84 Z" fill="#1f5560"/>
<text x="48" y="61" font-size="28" font-weight="bold" fill="#fffaf0" text-anchor="start">Make a plan</text>
<text x="792" y="59" font-size="17" font-weight="normal" fill="#fffaf0" text-anchor="end">Find the False Coin</text>
<g class="paragraph" transform="translate(48 118) scale(1)">
<text x="0" y="0" font-size="17" font-weight="normal" fill="#2b2a33" text-anchor="start">These 2 coins look alike, but exactly one is false. It is a little heavier than a true coin.</text>
</g>
<text x="808" y="567" font-size="11" font-weight="normal" fill="#6f6a63" text-anchor="end">Seed 5</text>
<g class="row" transform="translate(420 204) scale(1.6)">
<g class="coin" transform="translate(-17 0) scale(1)">
<circle r="14" fill="#f6cb52" stroke="#5c4a26" stroke-width="1.2"/>
<circle r="11.3" fill="none" stroke="#fff" stroke-opacity="0.6"/>
<text x="0" y="5" font-size="14" font-weight="bold" fill="#2b2a33" text-anchor="middle">1</text>
</g>
<g class="coin" transform="translate(17 0) scale(1)">
<circle r="14" fill="#f6cb52" stroke="#5c4a26" stroke-width="1.2"/>
<circle r="11.3" fill="none" stroke="#fff" stroke-opacity="0.6"/>
<text x="0" y="5" font-size="14" font-weight="bold" fill="#2b2a33" text-anchor="middle">2</text>
</g>
</g>
<g class="balance" transform="translate(420 366) scale(1.9)">
<path d="M0 -28 L15 -4 H-15 Z" fill="#b08a5a"/>
<rect x="-36" y="-5" width="72" height="5" rx="2.5" fill="#7a5230"/>
<path d="M-62 -28 L62 -28" stroke="#7a5230" stroke-width="5" stroke-linecap="round"/>
<circle cy="-28" r="4.5" fill="#fffaf0" stroke="#7a5230" stroke-width="2.5"/>
<g class="pan" transform="translate(-62 -28) scale(1)">
<path d="M0 0 V-15" stroke="#7a5230" stroke-width="4" stroke-linecap="round"/>
<path d="M-50 -22 H50 Q46 -14 30 -14 H-30 Q-46 -14 -50 -22 Z" fill="#7a5230"/>
</g>
<g class="pan" transform="translate(62 -28) scale(1)">
<path d="M0 0 V-15" stroke="#7a5230" stroke-width="4" stroke-linecap="round"/>
<path d="M-50 -22 H50 Q46 -14 30 -14 H-30 Q-46 -14 -50 -22 Z" fill="#7a5230"/>
</g>
</g>
<g class="paragraph" transform="translate(48 424) scale(1)">
<text x="0" y="0" font-size="21" font-weight="bold" fill="#2b2a33" text-anchor="start">Make a plan that always finds the false coin in at most 1 weighing.</text>
</g>
<g class="paragraph" transform="translate(48 492) scale(1)">
<text x="0" y="0" font-size="16" font-weight="normal" fill="#6f6a63" text-anchor="start">Put the same number of coins on each pan. You may choose each weighing after seeing the last one, so</text>
<text x="0" y="21" font-size="16" font-weight="normal" fill="#6f6a63" text-anchor="start">say what you would do if the left pan sinks, if the pans stay level, and if the right pan sinks.</text>
</g>
</svg>
