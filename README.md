# Two Directories Become One

An HTTP service that moves one company's people into another company's directory, without quietly widening anyone's access.
