.tap-guard { display: contents }
.arriving { pointer-events: none }
