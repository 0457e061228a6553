// The motel key that she came with.
import ../rules/highway { Highway }
import ../rules/story

pub view MotelKey(road: Highway) {
  name = story.stay_in(road, :motel).business.name

  <svg viewBox="0 0 340 124" role="img" aria-label="A key to room {road.family.room} of the {name}">
    <g transform="translate(92 58) rotate(163)" fill="#c79a45" stroke="#8a6424" stroke-width="1.2">
      <path
        fill-rule="evenodd"
        d="M34 -7A17 17 0 1 0 34 7H44L48 11L53 6L59 11L64 5L70 10L75 6H82L88 0L82 -7ZM7 0a4 4 0 1 0 8 0a4 4 0 1 0 -8 0"
      />
      <path d="M40 -2H81"/>
    </g>
    <g transform="translate(216 62) rotate(-3)">
      <path
        d="M-112 -13Q-122 0 -112 13L-16 54Q0 60 16 54L112 13Q122 0 112 -13L16 -54Q0 -60 -16 -54Z"
        fill="#1f6b63"
        stroke="#15504a"
        stroke-width="2"
      />
      <circle cx="-101" r="5" fill="#f5ecd7"/>
      <text y="-19" font-size="26">"{road.family.room}"</text>
      <text x="6" y="6" font-size="15">{name}</text>
      <text y="23" font-size="7.5">"DROP IN ANY MAILBOX"</text>
      <text y="34" font-size="7.5">"HIGHWAY {road.number}"</text>
    </g>
    <circle cx="98" cy="65" r="17" fill="none" stroke="#8f8a80" stroke-width="2.5"/>
  </svg>
}
