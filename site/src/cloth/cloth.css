.bell { display: block; width: 100%; background: none; opacity: 1; transform-origin: 50% 10%; transition: rotate 0.2s; }
.bell :global(svg) { width: 100%; height: auto; }
.bell:enabled:hover { rotate: 10deg; }
.ringing { animation: swing 0.3s 3; }

@keyframes swing {
  25% { rotate: 24deg; }
  75% { rotate: -24deg; }
}
