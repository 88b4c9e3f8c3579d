/* Sizes are in hundredths of the cover's width, so that it looks the same at any size. */
.cover { container-type: inline-size; width: 100%; user-select: none; print-color-adjust: exact }

.red { --ground: #cf2b22; --burst: #ffd93b; --letters: #fff }
.orange { --ground: #f28a1e; --burst: #fff1c9; --letters: #1d1916 }
.yellow { --ground: #ffd93b; --burst: #ff7a5c; --letters: #1d1916 }
.green { --ground: #2b7a3d; --burst: #d6f07a; --letters: #fff }
.teal { --ground: #0c7780; --burst: #ffc9a3; --letters: #fff }
.blue { --ground: #1f4bb0; --burst: #9fe3ff; --letters: #fff }
.violet { --ground: #5f2fa3; --burst: #8ff0b5; --letters: #fff }
.pink { --ground: #ff9ec4; --burst: #fff; --letters: #1d1916 }
.black { --ground: #2a2623; --burst: #ff5a48; --letters: #fff }

.art {
  position: relative;
  aspect-ratio: 2 / 3;
  overflow: hidden;
  border: max(1px, 1.4cqw) solid var(--black);
  border-radius: 2cqw;
  background: var(--halftone), repeating-conic-gradient(at 50% 62%, #ffffff1a 0 9deg, #0000 0 18deg), var(--ground);
  box-shadow: 2.5cqw 2.5cqw 0 #0004;
}

.masthead {
  position: absolute;
  inset: 7cqw 4cqw auto;
  max-height: 3em;
  overflow: hidden;
  color: var(--letters);
  font: italic 900 13cqw/1 var(--font-heading);
  letter-spacing: -0.04em;
  overflow-wrap: anywhere;
  text-align: center;
  text-transform: uppercase;
  white-space: normal;
  rotate: -4deg;
}

.masthead.long { font-size: 10.5cqw }
.burst, .emblem { position: absolute; top: 62%; left: 50%; translate: -50% -50% }
.emblem { width: 38cqw; height: 38cqw; color: var(--black) }

.burst {
  width: 88cqw;
  height: 88cqw;
  background: var(--burst);
  clip-path: polygon(50% 0, 60% 18%, 80% 8%, 78% 30%, 99% 34%, 85% 50%, 97% 68%, 77% 71%, 78% 93%, 60% 83%, 49% 100%, 39% 82%, 19% 91%, 22% 70%, 1% 65%, 16% 50%, 3% 32%, 23% 29%, 22% 8%, 40% 18%);
}

.corner {
  position: absolute;
  inset: auto auto 0 0;
  padding: 2cqw 6cqw;
  border-top-right-radius: 3cqw;
  background: var(--black);
  color: #fff;
  font: 900 16cqw/1.2 var(--font-heading);
}
