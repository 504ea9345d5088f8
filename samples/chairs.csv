chair,frame,width,model,part,side,condition,size,fitting,tire
A1,safe,45 cm,Invacare Action 2,wheel,left,good,24 in,12 mm axle,solid
A1,,,,wheel,right,missing,,,
A1,,,,caster,both,good,8 in,bolt stem,solid
A1,,,,brake,both,worn,,push lock,
A1,,,,footrest,left,good,,swing-away,
A1,,,,footrest,right,broken,,,
A1,,,,armrest,both,good,,flip back,
A1,,,,seat,,broken,,sling,
A1,,,,backrest,,good,,sling,
A2,unsafe,16 in,Invacare Action 2,wheel,both,good,600 mm,12mm axle,solid
A2,,,,caster,both,worn,200 mm,bolt stem,solid
A2,,,,footrest,both,good,,Swing Away,
A2,,,,seat,,good,,sling,
A3,safe,٤٠ سم,Sunrise Breezy,wheel,both,missing,22 in,quick release,
A3,,,,caster,both,good,6 in,bolt stem,solid
A3,,,,brake,both,good,,push lock,
A3,,,,footrest,both,good,,fixed,
A3,,,,armrest,both,good,,desk,
A3,,,,seat,,good,,sling,
A3,,,,backrest,,good,,sling,
