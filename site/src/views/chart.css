.chart { position: relative; container-type: inline-size }
.board { position: relative; border-radius: 12px; user-select: none; -webkit-user-select: none }
#chart { display: block; width: 100% }

.key canvas { width: 1.25rem; border-radius: 50%; background: #4a3e35 }
.chip { width: 1.25rem; height: 1.25rem; border-radius: 50%; background: #7d6e61 }
.chip.other { scale: 0.6 }
.ring { width: 1.25rem; height: 1.25rem; border: 2px solid var(--ember); border-radius: 50% }
