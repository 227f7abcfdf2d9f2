pub view Cord(path: Str, color: Literal) {
  <path class="cord-shadow" d={path}/>
  <path class="cord-edge" d={path}/>
  <path class="cord" d={path} stroke={color}/>
}
