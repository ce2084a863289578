.sleeve { fill: none; stroke: #d66f84; stroke-width: 12; stroke-linecap: round; stroke-linejoin: round; }
.arm { transform-origin: 2px -126px; }
.arm.far { rotate: 7deg; }
.head { transform-origin: 0 -140px; }
.reading .head { rotate: -6deg; }

@media (prefers-reduced-motion: no-preference) {
  .typing .arm { animation: peck 0.11s infinite alternate; }
  .typing .arm.far { animation-direction: alternate-reverse; }
  .typing .carriage { animation: return 1.3s linear infinite; }
}

@keyframes peck { from { rotate: 0deg; } to { rotate: 13deg; } }
@keyframes return { 0%, 100% { translate: 10px 0; } 88% { translate: -12px 0; } }
