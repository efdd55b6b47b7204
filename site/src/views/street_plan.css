.plan { padding: 0; overflow: hidden }
svg { display: block; width: 100% }
