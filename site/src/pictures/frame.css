.frame {
  display: block;
  width: 100%;
  height: auto;
  background: linear-gradient(var(--sky), var(--horizon) 62%);
}

.sun { fill: var(--sun, #fff4d6) }
.glow { filter: blur(6px); opacity: .75 }

/* --exposure dims whatever has a color of its own, such as a house or a boat. */
.dawn { --sky: #6f93c4; --horizon: #ffd0a1; --far: #a495ae; --near: #535d7e; --sea: #3e6488 }
.day { --sky: #3f97dc; --horizon: #d5edf7; --far: #8ab3c4; --near: #3b6e6c; --sea: #1b6a99 }
.winter { --sky: #8fb2d3; --horizon: #fbe9e2; --far: #e9f0f7; --near: #7189a5; --sea: #9dbbd0 }
.fog { --sky: #93a9ad; --horizon: #e0e7e1; --far: #a2b8ac; --near: #527563; --sea: #557c85 }
.dusk { --sky: #44357a; --horizon: #ff9660; --far: #a3567a; --near: #452c57; --sea: #4a3468; --exposure: .85 }
.storm { --sky: #33424f; --horizon: #93a5ab; --far: #566873; --near: #26343d; --sea: #27424d; --exposure: .85 }
.night { --sky: #0b1536; --horizon: #55609b; --far: #323d70; --near: #151d42; --sea: #111a3c; --exposure: .75 }
.aurora { --sky: #070d24; --horizon: #174a58; --far: #2c4a66; --near: #0b1a2c; --sea: #0b2434; --exposure: .6; --sun: #7dffc8 }
.old_film { --sky: #8d8d8d; --horizon: #e4e4e4; --far: #999; --near: #4a4a4a; --sea: #8a8a8a; filter: grayscale(1) sepia(.35) }
