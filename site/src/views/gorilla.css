.gorilla {
  --fur: var(--mabel-fur);
  --skin: var(--mabel-skin);
  --face: #c4b5c6;
  --belly: #625c7e;
  --outline: #221e33;
  --gold: #ffd15c;
  display: block;
  width: 100%;
  height: 100%;
  overflow: visible;
  stroke-linecap: round;
  stroke-linejoin: round;
}

.pupil { --fur: var(--pupil-fur); --skin: #e3b084; --face: #f4cda4; --belly: var(--pupil-belly); --outline: #3b2013 }

.shadow { fill: #06231b; opacity: 0.3 }
.fur { fill: var(--fur); stroke: var(--outline); stroke-width: 5 }
.skin { fill: var(--skin); stroke: var(--outline); stroke-width: 4 }
.belly { fill: var(--belly) }
.face { fill: var(--face) }
.blush { fill: #f08a8a; opacity: 0.5 }
.crease { fill: none; stroke: var(--outline); stroke-width: 3.5; opacity: 0.55 }
.limb { stroke: var(--fur); stroke-width: 58 }
.limb.outline { stroke: var(--outline); stroke-width: 68 }
.nose { fill: var(--skin) }
.nostrils, .line { fill: none; stroke: var(--outline); stroke-width: 6 }
.mouth { fill: #7d2438; stroke: var(--outline); stroke-width: 4 }
.white { fill: #fffdf6 }
.iris { fill: var(--outline) }
.brow { fill: none; stroke: var(--outline); stroke-width: 7; transform-origin: -27px -326px; transition: transform 150ms }
.spectacles { fill: #ffffff30; stroke: var(--gold); stroke-width: 3.5 }
.petal { fill: #ff6b81; stroke: #b92d4d; stroke-width: 2.5 }
.pollen { fill: var(--gold) }
.finger { display: none }

/* Joints. Each mood sets the angles of the shoulder and the elbow. */
.arm {
  --shoulder: 24deg;
  --elbow: -16deg;
  --swing: 260ms;
  transform: translate(-106px, -220px) rotate(var(--shoulder));
  transition: transform var(--swing) ease-out;
}

.forearm { transform: translateY(90px) rotate(var(--elbow)); transition: transform var(--swing) ease-out }
.head { transform: rotate(var(--tilt, 0deg)) translateY(var(--nod, 0)); transform-origin: 0 -225px; transition: transform 140ms }
.pupil .head { scale: 1.3 }
.body { animation: breathe 3.6s ease-in-out infinite }
.eye { transform-origin: 0 -303px; animation: blink 4.7s infinite }
.thumping { --nod: 7px }

:is(.mood-drumming, .mood-frantic, .mood-giddy, .mood-stuffed, .mood-hushing) .arm { --shoulder: 50deg; --elbow: -218deg; --swing: 110ms }
.mood-sleepy .arm { --shoulder: 22deg; --elbow: -75deg; --swing: 400ms }
:is(.mood-hushing, .mood-thinking) .arm.right { --shoulder: -8deg; --elbow: -128deg }
.mood-hushing .right .finger { display: inline }
.mood-listening .arm.right { --shoulder: 100deg; --elbow: -228deg }
.mood-pleased .arm { --shoulder: 128deg; --elbow: 38deg }
.mood-baffled .arm { --shoulder: 34deg; --elbow: 84deg }
.gorilla .arm.striking { --shoulder: 14deg; --elbow: -124deg; --swing: 45ms }

.mood-listening { --tilt: 8deg }
.mood-thinking { --tilt: -6deg }
.mood-sleepy { --tilt: -15deg }
.mood-thinking .gaze { transform: translateY(-5px) }
:is(.mood-listening, .mood-baffled, .mood-stuffed) .brow { transform: translateY(-6px) }
:is(.mood-frantic, .mood-baffled) .brow { transform: translateY(-8px) rotate(-16deg) }
:is(.mood-frantic, .mood-baffled, .mood-stuffed) .eye { transform-origin: -25px -303px; scale: 1.3; animation: none }
:is(.mood-frantic, .mood-baffled) .iris { r: 4.5px }
.mood-stuffed .gaze { transform: translateX(5px) }
.mood-stuffed .belly { transform-origin: 0 -50px; scale: 1.45 1.15; transition: scale 200ms }
.mood-frantic .body { animation: tremble 90ms linear infinite }
:is(.mood-pleased, .mood-giddy) .body { animation: sway 600ms ease-in-out 4 }

.sweat { fill: #bfeaff; stroke: #3b8fc0; stroke-width: 3; animation: tremble 140ms linear infinite }
.snores { fill: none; stroke: var(--outline); stroke-width: 6 }
.coconut { fill: #7a4a26; stroke: #33190a; stroke-width: 4; transform: translate(-190px, -28px); animation: fall 1300ms }
.coconut path { stroke-width: 8 }

@keyframes breathe { 50% { transform: scale(1.008, 1.016) } }
@keyframes blink { 0%, 95%, 100% { transform: none } 97.5% { transform: scaleY(0.1) } }
@keyframes tremble { 25% { transform: translateX(-4px) } 75% { transform: translateX(4px) } }
@keyframes sway { 25% { transform: rotate(-3deg) } 75% { transform: rotate(3deg) } }

/* The coconut reaches her head as the whistle ends, and bounces off it. */
@keyframes fall {
  0% { transform: translate(-330px, -560px); animation-timing-function: ease-in }
  54% { transform: translate(-62px, -378px); animation-timing-function: ease-out }
  70% { transform: translate(-140px, -395px) rotate(-120deg); animation-timing-function: ease-in }
}

@media (prefers-reduced-motion: reduce) {
  .gorilla :is(.body, .eye, .sweat, .coconut) { animation: none }
}
