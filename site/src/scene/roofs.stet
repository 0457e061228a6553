// The roof that each trade builds. Each sits on a wall from x = -220 to 220, whose top is y = -220.
import ../rules/trades { Trade }

pub view Roof(trade: Trade, wall: Literal, trim: Literal) {
  match trade {
    :fuel => <PumpCanopy trim={trim}/>
    :garage => <BarrelVault wall={wall} trim={trim}/>
    :grocer => <FalseFront wall={wall} trim={trim}/>
    :curios => <MissionParapet wall={wall} trim={trim}/>
    :cafe => <StreamlineFin wall={wall} trim={trim}/>
    :tavern => <Gambrel wall={wall} trim={trim}/>
    :bakery => <Windmill wall={wall} trim={trim}/>
    :motel => <Gables wall={wall} trim={trim}/>
    :dairy => <Butterfly trim={trim}/>
    :junk => <LeanTo trim={trim}/>
  }
}

// The roofline, which is traced in neon when the strip is lit.
pub table outline(trade: Trade) -> Str {
  :fuel   => "M-338 -262H236"
  :garage => "M-226 -220Q0 -440 226 -220"
  :grocer => "M-226 -256H-150V-286H-76V-320H76V-286H150V-256H226"
  :curios => "M-220 -220V-262H-180V-244H-140Q-136 -286 -84 -286V-300H-62A62 56 0 0 1 62 -300H84V-286Q136 -286 140 -244H180V-262H220V-220"
  :cafe   => "M-220 -220Q-220 -262 -176 -262H-18V-372Q-18 -392 0 -392T18 -372V-262H176Q220 -262 220 -220"
  :tavern => "M-236 -214L-160 -330L0 -384L160 -330L236 -214"
  :bakery => "M-234 -220L-190 -262H190L234 -220"
  :motel  => "M-224 -220L-165 -288L-110 -224L-55 -288L0 -224L55 -288L110 -224L165 -288L224 -220"
  :dairy  => "M-262 -322L-30 -236L268 -344"
  :junk   => "M-240 -312L244 -224"
}

view PumpCanopy(trim: Literal) {
  <path
    d="M-322 0L-312 -240M-200 -220V-240M200 -220V-240M0 -220V-240"
    stroke="#e9e0cd"
    stroke-width="10"
  />
  <rect x="-344" y="-268" width="586" height="32" rx="16" fill="#f1e9d6"/>
  <path d="M-340 -246H238" stroke={trim} stroke-width="9"/>
  <rect x="-336" y="-7" width="112" height="9" rx="3" fill="#b9ab93"/>
  for x in [-289, -250] {
    <g transform="translate({x} -7)">
      <path d="M-12 0V-58Q-12 -68 0 -68T12 -58V0Z" fill={trim}/>
      <rect x="-7" y="-56" width="14" height="15" rx="2" fill="#f1e9d6"/>
      <circle cy="-77" r="9" fill="#f1e9d6"/>
      <path d="M12 -44q9 6 6 22q-2 9 -6 -4" fill="none" stroke="#3b3030" stroke-width="2"/>
    </g>
  }
}

view BarrelVault(wall: Literal, trim: Literal) {
  <path d={outline(:garage)} fill={wall}/>
  <path d={outline(:garage)} fill="url(#bricks)" stroke={trim} stroke-width="13"/>
  <circle cy="-270" r="24" fill="#3b3436" stroke={trim} stroke-width="6"/>
  <path d="M-19 -280H19M-22 -270H22M-19 -260H19" stroke={trim} stroke-width="3"/>
}

view FalseFront(wall: Literal, trim: Literal) {
  front = "M-220 -219V-256H-150V-286H-76V-320H76V-286H150V-256H220V-219Z"

  <path d={front} fill={wall}/>
  <path d={front} fill="url(#planks)"/>
  <path d={outline(:grocer)} fill="none" stroke={trim} stroke-width="10"/>
  <path d="M-66 -308H70" stroke={trim} stroke-width="12" stroke-dasharray="6 12"/>
  <path d="M0 -288L26 -264L0 -240L-26 -264Z" fill="none" stroke={trim} stroke-width="5"/>
}

view MissionParapet(wall: Literal, trim: Literal) {
  <path d={outline(:curios)} fill={wall} stroke={trim} stroke-width="6" stroke-linejoin="round"/>
  <path d="M-21 -270V-304A21 21 0 0 1 21 -304V-270Z" fill="#5c4034"/>
  <path d="M-12 -282Q-8 -286 -8 -298A8 8 0 0 1 8 -298Q8 -286 12 -282Z" fill="#cfa74e"/>
  <path
    d="M-192 -231H200"
    stroke="#6b4a38"
    stroke-width="11"
    stroke-linecap="round"
    stroke-dasharray="0 48"
  />
}

view StreamlineFin(wall: Literal, trim: Literal) {
  <rect x="-46" y="-330" width="92" height="80" rx="22" fill={trim}/>
  <rect x="-78" y="-294" width="156" height="50" rx="22" fill="#c9cfc8"/>
  <path d={outline(:cafe)} fill={wall}/>
  <path d="M-198 -251H198M-211 -241H211M-217 -231H217" stroke={trim} stroke-width="4"/>
  <path d="M-7 -372V-268M7 -372V-268" stroke={trim} stroke-width="4"/>
}

view Gambrel(wall: Literal, trim: Literal) {
  <path d={outline(:tavern)} fill={wall}/>
  <path d={outline(:tavern)} fill="url(#boards)" stroke={trim} stroke-width="12"/>
  <path
    d="M-34 -318H34V-246H-34ZM-34 -318L34 -246M34 -318L-34 -246"
    fill="#5d3129"
    stroke={trim}
    stroke-width="5"
  />
}

view Windmill(wall: Literal, trim: Literal) {
  <path d={outline(:bakery)} fill={trim}/>
  <path d={outline(:bakery)} fill="url(#bricks)"/>
  <path d="M-52 -232L-32 -350H32L52 -232Z" fill={wall}/>
  <path d="M-40 -348Q0 -410 40 -348Z" fill={trim}/>
  for turn in [24, 114, 204, 294] {
    <path
      transform="translate(0 -348) rotate({turn})"
      d="M0 0V-100H24V-24H0M0 -43H24M0 -62H24M0 -81H24M12 -100V-24"
      fill="#f6efdf55"
      stroke="#5b4336"
      stroke-width="3"
    />
  }
  <circle cy="-348" r="7" fill="#5b4336"/>
}

view Gables(wall: Literal, trim: Literal) {
  <path d="M-220 -220L-204 -256H204L220 -220Z" fill="#7d5a4c"/>
  <path d={outline(:motel)} fill={wall}/>
  <path d="M-220 -221H220" stroke={wall} stroke-width="5"/>
  <path d={outline(:motel)} fill="none" stroke={trim} stroke-width="9"/>
  for x in [-165, -55, 55, 165] {
    <circle cx={x} cy="-246" r="9" fill="#3b3436" stroke={trim} stroke-width="3"/>
  }
}

view Butterfly(trim: Literal) {
  <path d="M-220 -219V-306L-30 -236L220 -326V-219Z" fill="#5d7c82"/>
  <path
    d="M-217 -220V-304M-156 -220V-282M-94 -220V-258M40 -220V-260M100 -220V-282M160 -220V-304M217 -220V-324"
    stroke="#efe6d4"
    stroke-width="5"
  />
  <path d={outline(:dairy)} fill="none" stroke={trim} stroke-width="16"/>
}

view LeanTo(trim: Literal) {
  side = "M-220 -219V-308L220 -228V-219Z"

  <path d="M120 -240V-312M108 -314H132" stroke="#4b4140" stroke-width="10"/>
  <path d={side} fill="#9aa09a"/>
  <path d="M-150 -220V-294L-84 -282V-220Z" fill="#a9714d"/>
  <path d={side} fill="url(#ribs)"/>
  <path d={outline(:junk)} stroke={trim} stroke-width="9"/>
}
