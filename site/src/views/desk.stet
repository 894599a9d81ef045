// The attendant's desk, under the garage.
import ../game

pub view Desk(children: view()) {
  <div class="desk">
    <Portrait/>
    <p class="remark" role="status">{game.remark}</p>
    children()
  </div>
}

view Portrait() {
  <svg class="attendant" viewBox="0 0 60 60" role="img" aria-label="The attendant">
    <rect fill="#2b3152" width="60" height="60"/>
    <path fill="#ff8a3d" d="M 8 60 Q 10 47 30 47 Q 50 47 52 60 Z"/>
    <path fill="#e9e4d0" d="M 17 49.5 L 21 48 V 60 H 17 Z M 43 49.5 L 39 48 V 60 H 43 Z"/>
    <rect fill="#d9a27c" x="17" y="18" width="26" height="32" rx="12"/>
    <path fill="#4a5fa8" d="M 12 15 Q 30 3 48 15 L 44 23 H 16 Z"/>
    <path fill="#12152a" d="M 15 22 H 45 Q 44 28 30 28 Q 16 28 15 22 Z"/>
    <circle class="cap-badge" cx="30" cy="16" r="3"/>
    <path fill="#12152a" d="M 21 32 h 7 a 3.5 2.6 0 0 1 -7 0 M 32 32 h 7 a 3.5 2.6 0 0 1 -7 0"/>
    <path fill="#5b4436" d="M 21 44 Q 23 37 30 39 Q 37 37 39 44 Q 30 41.5 21 44 Z"/>
  </svg>
}
