.hammer { animation: pound 1s infinite; }

@keyframes pound {
  0%, 100% { transform: translateY(36px); }
  80% { transform: translateY(-30px); animation-timing-function: ease-in; }
}
