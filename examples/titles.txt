steel bolt m8
steel bolt m8 zinc
steel bolt m10
brass bolt m8
brass bolt m10
steel screw m8
steel screw m10
steel screw m10 zinc
brass screw m8
brass screw m10
steel hinge left
steel hinge right
steel hinge left zinc
iron hinge left
iron hinge right
