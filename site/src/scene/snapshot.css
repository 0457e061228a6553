.snapshot {
  position: relative; padding: 0.45rem 0.45rem 0.3rem; outline: 3px dotted #fffcf0; outline-offset: -2px;
  background: #fffcf0; box-shadow: 0 1px 5px #4a301877;
}

svg { display: block; width: 100%; filter: brightness(0.86) sepia(0.75) contrast(1.12); mask: radial-gradient(ellipse 75% 110%, #000 60%, #0008) }

p { display: grid; grid-template-columns: repeat(3, 1fr); margin: 0.25rem 0 0; color: #5f5043; font: italic 0.76rem/1.2 var(--font-heading); text-align: center }
b { display: block; color: #2a211d; font-style: normal }
b::first-letter { text-transform: uppercase }
