# Road Salt Caps

An HTTP service that meters the road salt spread above protected groundwater.
