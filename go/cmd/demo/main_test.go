package main

func Example() {
	main()
	// Output:
	// forward: longest wait 42.044ms (truly 42.042ms)
	//   from probe    0  start         shift    +0.0 ms  drift +35.0 ppm
	//   from probe 1200  clock reset   shift  -120.0 ms  drift +35.0 ppm
	//   from probe 2700  route change  shift    +3.0 ms  drift +35.0 ppm
	// backward: longest wait 49.716ms (truly 49.715ms)
	//   from probe    0  start         shift    +0.0 ms  drift -35.0 ppm
	//   from probe 1200  clock reset   shift  +120.0 ms  drift -35.0 ppm
}
