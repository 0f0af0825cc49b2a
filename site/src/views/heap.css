.lying { transition: translate 0.3s ease-in }
.dropping { animation: drop 0.3s ease-in }

@keyframes drop {
  from { translate: 0 -28px; opacity: 0 }
}
