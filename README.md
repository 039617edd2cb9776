# Translation Exercise Marker

A server that marks students' sentences against a tutor's pattern of acceptable answers. It speaks JSON-RPC 2.0 over TCP.
