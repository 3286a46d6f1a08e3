# Notes

## Open questions about the spec
- **Is rest counted in turns or by the clock?** The spec speaks of "time since its last use", but also of "turns" and "rest counts". Here it's the audience's own turns. A caller who wants days takes or skips one turn a day.
- **Does each audience have its own curves?** The spec asks for a curve "for every option", and keeps only rest counts apart. So all audiences teach one curve for each option. Audiences with different tastes need a planner each.
- **What if the user reports a choice that came before its minimum rest?** It's recorded, since it happened. Refusing it would leave the option looking rested, and the planner would choose it again too soon.

## Rules that must always hold
1. No option is chosen before its minimum rest has passed, now or later in the planned rotation.
2. If no option is ready, the answer says so, and it never says so while one is ready.
3. A fitted recovery curve never falls as rest grows.
4. One audience's choices never change another audience's rest counts.
5. A report that's refused changes nothing.
6. A favorite is saved for later when that earns more over the turns that are planned.
