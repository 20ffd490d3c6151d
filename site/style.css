@import "stet/look";

@palette { color: #5cb8c4; gray: cool }

:root { --serif: "Iowan Old Style", Palatino, Georgia, serif; }
body { margin: 0; background: #0c2538; }
main { display: grid; height: 100dvh; }

.map { position: relative; min-height: 0; }
.map canvas { position: absolute; inset: 0; width: 100%; height: 100%; touch-action: none; }
.map .alert { position: absolute; inset: 1rem 1rem auto; }
