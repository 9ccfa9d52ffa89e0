.welcome { display: grid; grid-template-columns: repeat(auto-fit, minmax(min(100%, 19rem), 1fr)); gap: 1.5rem; margin-top: 6vh }
.pitch { display: grid; align-content: center; gap: 1rem; padding: 2rem; border-radius: 12px; background: #0b1220; color: #b6c3da }
.pitch p { margin: 0 }
.headline, .pitch b { color: white }
.headline { font-size: 1.7rem; font-weight: 700; line-height: 1.2 }
.showcase {
  display: flex; justify-content: space-between; margin-bottom: 1rem;
  background: linear-gradient(#3a4a66 2px, transparent 2px 8px, #3a4a66 8px) center / 95% 10px no-repeat;
}
