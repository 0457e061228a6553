/* The picture is as large as the windshield, whatever shape that is. */
svg { display: block; width: 100cqw; height: 100cqh }
