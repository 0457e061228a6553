/* The picture is as large as the windshield, whatever shape that is. */
svg { display: block; width: 100cqw; height: 100cqh }

/* At night she stands back from the foot of the picture, to see more of the strip at once. */
.world { transform-origin: 0 640px; transition: scale 1.2s ease-in-out }
.night .world { scale: 0.6 }
