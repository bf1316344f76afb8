<svg xmlns="http://www.w3.org/2000/svg" width="880" height="382" viewBox="0 0 880 382" font-family="Helvetica, Arial, 'Liberation Sans', sans-serif">
<title>Answer: a plan with 1 weighing</title>
<rect width="880" height="382" fill="#fffaf0"/>
<text x="40" y="58" font-size="28" font-weight="bold" fill="#2b2a33" text-anchor="start">Answer: a plan with 1 weighing</text>
<text x="840" y="56" font-size="15" font-weight="normal" fill="#6f6a63" text-anchor="end">Find the False Coin, seed 5</text>
<g class="paragraph" transform="translate(40 90) scale(1)">
<text x="0" y="0" font-size="17" font-weight="normal" fill="#2b2a33" text-anchor="start">These 2 coins look alike, but exactly one is false. It is a little heavier than a true coin.</text>
</g>
<g class="legend" transform="translate(40 144) scale(1)">
<circle cx='9' r='9' fill='#f29b7c' stroke='#6f6a63'/><text x="25" y="5" font-size="14" font-weight="normal" fill="#2b2a33" text-anchor="start">may be heavy</text>
<circle cx='199' r='9' fill='#e4e2dc' stroke='#6f6a63'/><text x="215" y="5" font-size="14" font-weight="normal" fill="#2b2a33" text-anchor="start">known to be good</text>
</g>
<g class="tree" transform="translate(40 168) scale(1)">
<g class="branch" transform="translate(0 0) scale(1)">
<path d="M216 87 H232 V29 H344" fill="none" stroke="#6f6a63" stroke-width="1.6" stroke-linejoin="round"/>
<text x="288" y="22" font-size="13" font-weight="normal" fill="#2b2a33" text-anchor="middle">left pan sinks</text>
<g class="then" transform="translate(344 0) scale(1)">
<g class="leaf" transform="translate(0 29) scale(1)">
<g class="coin" transform="translate(18 0) scale(1.25)">
<circle r="14" fill="#f29b7c" stroke="#5c4a26" stroke-width="1.2"/>
<circle r="11.3" fill="none" stroke="#fff" stroke-opacity="0.6"/>
<text x="0" y="5" font-size="14" font-weight="bold" fill="#2b2a33" text-anchor="middle">1</text>
</g>
<text x="44" y="5" font-size="15" font-weight="bold" fill="#2b2a33" text-anchor="start">Coin 1 is heavy</text>
</g>
</g>
</g>
<g class="branch" transform="translate(0 0) scale(1)">
<path d="M216 87 H232 V87 H344" fill="none" stroke="#6f6a63" stroke-width="1.6" stroke-linejoin="round"/>
<text x="288" y="80" font-size="13" font-weight="normal" fill="#2b2a33" text-anchor="middle">pans are level</text>
<g class="then" transform="translate(344 58) scale(1)">
<g class="leaf" transform="translate(0 29) scale(1)">
<text x="8" y="5" font-size="14" font-weight="normal" fill="#6f6a63" text-anchor="start">cannot happen</text>
</g>
</g>
</g>
<g class="branch" transform="translate(0 0) scale(1)">
<path d="M216 87 H232 V145 H344" fill="none" stroke="#6f6a63" stroke-width="1.6" stroke-linejoin="round"/>
<text x="288" y="138" font-size="13" font-weight="normal" fill="#2b2a33" text-anchor="middle">right pan sinks</text>
<g class="then" transform="translate(344 116) scale(1)">
<g class="leaf" transform="translate(0 29) scale(1)">
<g class="coin" transform="translate(18 0) scale(1.25)">
<circle r="14" fill="#f29b7c" stroke="#5c4a26" stroke-width="1.2"/>
<circle r="11.3" fill="none" stroke="#fff" stroke-opacity="0.6"/>
<text x="0" y="5" font-size="14" font-weight="bold" fill="#2b2a33" text-anchor="middle">2</text>
</g>
<text x="44" y="5" font-size="15" font-weight="bold" fill="#2b2a33" text-anchor="start">Coin 2 is heavy</text>
</g>
</g>
</g>
<g class="weighing" transform="translate(0 6) scale(1)">
<rect width="216" height="162" rx="10" fill="#fff" stroke="#d9cdb4" stroke-width="1.6"/>
<text x="10" y="19" font-size="13" font-weight="bold" fill="#2b2a33" text-anchor="start">Weighing 1</text>
<text x="206" y="19" font-size="12" font-weight="normal" fill="#6f6a63" text-anchor="end">2 possibilities</text>
<g class="balance" transform="translate(108 123) scale(0.88)">
<path d="M0 -28 L15 -4 H-15 Z" fill="#b08a5a"/>
<rect x="-36" y="-5" width="72" height="5" rx="2.5" fill="#7a5230"/>
<path d="M-62 -28 L62 -28" stroke="#7a5230" stroke-width="5" stroke-linecap="round"/>
<circle cy="-28" r="4.5" fill="#fffaf0" stroke="#7a5230" stroke-width="2.5"/>
<g class="pan" transform="translate(-62 -28) scale(1)">
<path d="M0 0 V-15" stroke="#7a5230" stroke-width="4" stroke-linecap="round"/>
<path d="M-50 -22 H50 Q46 -14 30 -14 H-30 Q-46 -14 -50 -22 Z" fill="#7a5230"/>
<g class="coin" transform="translate(0 -37) scale(1)">
<circle r="14" fill="#f29b7c" stroke="#5c4a26" stroke-width="1.2"/>
<circle r="11.3" fill="none" stroke="#fff" stroke-opacity="0.6"/>
<text x="0" y="5" font-size="14" font-weight="bold" fill="#2b2a33" text-anchor="middle">1</text>
</g>
</g>
<g class="pan" transform="translate(62 -28) scale(1)">
<path d="M0 0 V-15" stroke="#7a5230" stroke-width="4" stroke-linecap="round"/>
<path d="M-50 -22 H50 Q46 -14 30 -14 H-30 Q-46 -14 -50 -22 Z" fill="#7a5230"/>
<g class="coin" transform="translate(0 -37) scale(1)">
<circle r="14" fill="#f29b7c" stroke="#5c4a26" stroke-width="1.2"/>
<circle r="11.3" fill="none" stroke="#fff" stroke-opacity="0.6"/>
<text x="0" y="5" font-size="14" font-weight="bold" fill="#2b2a33" text-anchor="middle">2</text>
</g>
</g>
</g>
<text x="108" y="139" font-size="12" font-weight="normal" fill="#2b2a33" text-anchor="middle">may be heavy: 1, 2</text>
</g>
</g>
</svg>
