// An old snapshot. It's given only roofs and fronts, so nothing in it can depend on a mile or a
// year.
import icons { Icon }
import ../rules/photographs { Subject }
import ./architecture { Shell }
import ./lettering { emblem }

pub view Snapshot(subjects: List<Subject>) {
  <div class="snapshot" role="img" aria-label={photographs.describe(subjects)}>
    <svg viewBox="-990 -500 1920 610">
      <rect x="-990" y="-500" width="1920" height="610" fill="#a9b9b9"/>
      <path d="M-990 -60V-150h230l60 -70h170l70 110h520l50 -60h200l80 80h540V-60Z" fill="#8d7c70"/>
      <rect x="-990" y="-62" width="1920" height="172" fill="#b89a6e"/>
      <path d="M-990 85H930" stroke="#6a625e" stroke-width="60"/>
      for i, subject in subjects key i {
        <g class="subject" transform="translate({(i - 1) * 620} 0)">
          <Shell trade={subject.built_as} is_boarded={subject.front == :empty}/>
          if subject.front is :emblem(trade) {
            <path d="M-196 -158H196" stroke="#3a2a22" stroke-width="44" opacity="0.25"/>
            <circle cy="-118" r="92" fill="#fffaf0" stroke="#2a211d" stroke-width="8"/>
            <g class="emblem" transform="translate(-66 -184) scale(5.5)" color="#1c1412">
              <Icon name={emblem(trade)}/>
            </g>
          } else {
            <path d="M-190 -195L190 -25M190 -195L-190 -25" stroke="#3a2a22" stroke-width="44"/>
            <path d="M-186 -193L186 -27M186 -193L-186 -27" stroke="#ab8a62" stroke-width="28"/>
          }
        </g>
      }
      <path d="M-990 -330L-830 -500M560 -500l-26 260" stroke="#fff" stroke-width="5" opacity="0.5"/>
    </svg>
    <p>
      for i, subject in subjects key i {
        <span><b>{subject.use()}</b>{subject.built_as.roof}</span>
      }
    </p>
  </div>
}
