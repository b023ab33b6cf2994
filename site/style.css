@import "stet/look";
@palette { color: #00807c; gray: warm }

html, body { margin: 0; height: 100%; overflow: hidden; }
main { display: grid; height: 100dvh; }
