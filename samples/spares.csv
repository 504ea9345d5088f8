label,part,side,condition,size,fitting,tire
S1,seat,,good,18 in,sling,
S2,wheel,,good,22 in,quick release,air
