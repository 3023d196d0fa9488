.coat-biscuit { --fur: #e2a862; --dark: #b4713a; --pale: #fdf0d9; --bed: #4f8a8b; }
.coat-pepper { --fur: #9a9ca6; --dark: #5b5d6b; --pale: #f6f3ee; --bed: #c2634c; }
.coat-moss { --fur: #efdcbd; --dark: #9a6a45; --pale: #fffcf5; --bed: #71864a; }
.coat-biscuit .eye-patch { display: none; }

.dog { stroke-linecap: round; stroke-linejoin: round; }
.fur { fill: var(--fur); }
.dark { fill: var(--dark); }
.pale { fill: var(--pale); }
.patch { opacity: 0.85; }
.ink { fill: #33261f; }
.glint { fill: white; }
.eye-white { fill: white; stroke: #33261f; stroke-width: 1.5; }
.tongue { fill: #ea7f86; }
.inner-ear { fill: #eeb1a4; opacity: 0; }
.outlined, .crease { stroke: var(--dark); stroke-opacity: 0.5; stroke-width: 2; }
.crease { fill: none; }
.line { fill: none; stroke: #33261f; stroke-width: 2.6; }
.collar { fill: none; stroke: #c8442f; stroke-width: 10; }
.tag { fill: #f2c14e; }
.shadow { fill: #3a2a1a; opacity: 0.16; }
.bed { fill: var(--bed); }
.bed-back { fill: color-mix(in srgb, var(--bed) 80%, black); }
.cushion { fill: color-mix(in srgb, var(--bed) 45%, white); }

.head, .chest, .ear, .inner-ear, .tail, .brow {
  transition: transform 0.45s cubic-bezier(0.3, 1.3, 0.5, 1), opacity 0.3s;
}

/* His posture. */
.head { transform: translate(-52px, -132px); }
.chest, .breath { transform-origin: 0 -24px; }
.breath { animation: breathe 3.4s ease-in-out infinite; }
.pose-asleep .head { transform: translate(-56px, -70px) rotate(-9deg); transition-duration: 0.9s; }
.pose-asleep .chest { transform: scaleY(0.6); transition-duration: 0.9s; }
.pose-curious .head { transform: translate(-48px, -138px) rotate(11deg); }
.pose-watchful .head { transform: translate(-52px, -152px); }
.pose-watchful .chest { transform: scaleY(1.16); }
.pose-warning .head { transform: translate(-64px, -100px) rotate(-12deg); }
.pose-warning .chest { transform: scaleY(0.8); }
.pose-panic .head { transform: translate(-56px, -68px) rotate(3deg); }
.pose-panic .chest { transform: scaleY(0.55); }
.pose-panic .shiver { animation: shiver 0.11s linear infinite; }
.pose-panic .breath { animation-duration: 0.5s; }

/* His face. */
.brow { stroke-opacity: 0.55; }
.pose-curious .brow { transform: translateY(-3px); }
.pose-watchful .brow { transform: translateX(-3px) rotate(8deg); }
:is(.pose-warning, .pose-panic) .brow { transform: translate(-6px, -1px) rotate(24deg); stroke-opacity: 1; }
.pose-warning .pupil { transform: translateX(3.5px); }
.blink { animation: blink 5s infinite; }
.lick { transform-origin: 4px 29px; animation: lick 1.5s ease-in-out infinite; }

/* His ears. */
.ear { transform: translate(36px, -36px) rotate(148deg); }
.ears-pricked .ear { transform: translate(27px, -36px) rotate(14deg); }
.ears-sideways .ear { transform: translate(38px, -28px) rotate(68deg); }
.ears-back .ear { transform: translate(34px, -26px) rotate(108deg) scale(0.7, 0.78); }
.ears-flat .ear { transform: translate(35px, -26px) rotate(148deg) scale(0.55, 0.7); }
:is(.ears-pricked, .ears-sideways) .inner-ear { opacity: 1; }

/* His tail. */
.tail { transform: translate(104px, -52px) rotate(104deg); }
.tail-wagging .tail { transform: translate(104px, -66px) rotate(16deg); }
.tail-wagging .swing { animation: wag 0.22s ease-in-out infinite alternate; }
.tail-stiff .tail { transform: translate(104px, -64px) rotate(64deg) scale(0.8, 1.05); }
.tucked-tail { visibility: hidden; }
.tucked-tail .line { stroke-width: 3.5; }
:is(.tail-tucked, .tail-trembling) .tail { transform: translate(100px, -52px) rotate(190deg) scale(0.3); }
:is(.tail-tucked, .tail-trembling) .tucked-tail { visibility: visible; }

.snore { fill: none; stroke: var(--asleep); stroke-width: 2.2; animation: snore 3s ease-in-out infinite backwards; }

@keyframes breathe { 50% { transform: scaleY(1.04); } }
@keyframes shiver { 25% { transform: translateX(-1.4px); } 75% { transform: translateX(1.4px); } }
@keyframes wag { from { transform: rotate(-16deg); } to { transform: rotate(18deg); } }
@keyframes blink { 0%, 95%, 100% { transform: none; } 97% { transform: scaleY(0.1); } }
@keyframes lick { 60%, 80% { transform: scaleY(0.3); } }
@keyframes snore { 0%, 100% { opacity: 0.15; transform: translateY(3px); } 40% { opacity: 1; } }
