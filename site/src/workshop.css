.workshop { align-items: center; min-height: 2.6rem }
p { flex: 1.4; margin: 0; font-size: 0.9rem; line-height: 1.3 }
