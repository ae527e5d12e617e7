// The packet in three dimensions. A lifted flap is a second copy of the packet, with a face on each
// side, and both copies are clipped at the hinge.
import math { pi }
import ../drawing/motion { Flap, Pose }
import ../rules/packet { Packet }
import ./face { Face }

pub view Paper(pose: Pose) {
  <div
    class="paper"
    style.margin-left="{pose.frame.left}cqw"
    style.margin-top="{pose.frame.top}cqw"
    style.width="{pose.frame.square * F64(pose.packet.width)}cqw"
    style.height="{pose.frame.square * F64(pose.packet.height)}cqw"
  >
    match pose.shape {
      :lying => <Face packet={pose.packet}/>
      :lifted(flap) => <Lifted packet={pose.packet} flap={flap}/>
      :turning(angle) => <div class="turning" style.--angle="{angle}deg">
        <BothFaces packet={pose.packet}/>
      </div>
    }
  </div>
}

view Lifted(packet: Packet, flap: Flap) {
  <div
    class="from-{flap.edge.name} onto-{flap.onto.name}"
    style.--depth="{100.0 * flap.depth / F64(packet.span_from(flap.edge))}%"
    style.--angle="{if flap.onto == :front { flap.angle } else { -flap.angle }}deg"
    style.--lift="{(flap.angle * pi / 180.0).sin()}"
  >
    <div class="rest"><Face packet={packet}/></div>
    <div class="lighting" aria-hidden="true">
      <div class="flap"><BothFaces packet={packet}/></div>
    </div>
  </div>
}

view BothFaces(packet: Packet) {
  <div class="near"><Face packet={packet}/></div>
  <div class="far">
    <Face packet={packet.seen_from(:back)}/>
  </div>
}
