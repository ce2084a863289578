.boss { transform: translate(470px, 262px); }
.tail { fill: var(--bubble); }
.hand, .face { fill: #f0b592; transition: fill 0.8s; }
.furious .face { fill: #e0604a; }
.ear { stroke: rgb(0 0 0 / 0.15); }
.leg { transform-origin: 0 -62px; translate: -14px 0; }
.leg.far { translate: 14px 0; }
.arm { transform-origin: 22px -132px; }
.waiting .arm { rotate: 38deg; }
.mouth { transform-origin: 25px -162px; scale: 1 0.4; }
.furious .mouth { scale: 1.2 1.1; }
.steam { fill: none; stroke: #fffdf6; stroke-width: 5; stroke-linecap: round; }

@media (prefers-reduced-motion: no-preference) {
  /* He starts part of the way along his walk, at the spot where he stands at other times. */
  .boss:is(.dictating, .interrupted) {
    animation: pace 9s linear -2.5s infinite;
  }
  :is(.dictating, .interrupted) .figure {
    animation: turn 9s step-end -2.5s infinite;
  }
  :is(.dictating, .interrupted) .leg { animation: step 0.42s ease-in-out infinite alternate; }
  :is(.dictating, .interrupted) .leg.far { animation-direction: alternate-reverse; }
  .dictating .torso { animation: bob 0.21s ease-in-out infinite alternate; }
  .dictating .arm { animation: wag 0.55s ease-in-out infinite alternate; }
  .dictating .mouth { animation: talk 0.14s infinite alternate; }
  .boss.interrupted, .boss.interrupted .figure, .boss.interrupted .leg { animation-play-state: paused; }
  .furious .arm { animation: wag 0.14s infinite alternate; }
  .steam { animation: puff 0.9s ease-out infinite; }
}

@keyframes pace {
  0%, 100% { transform: translate(320px, 262px); }
  50% { transform: translate(590px, 262px); }
}

@keyframes turn { 50% { scale: -1 1; } }
@keyframes step { from { rotate: -18deg; } to { rotate: 18deg; } }
@keyframes bob { to { translate: 0 -3px; } }
@keyframes wag { to { rotate: 16deg; } }
@keyframes talk { to { scale: 1 1.15; } }
@keyframes puff { to { translate: -4px -10px; opacity: 0; } }
