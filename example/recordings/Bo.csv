time,depth_m,clock
2027-01-04 04:30:08,0.0,
2027-01-04 04:30:38,2.9,
2027-01-04 04:31:08,8.5,
2027-01-04 04:31:38,14.3,
2027-01-04 04:32:08,17.6,
2027-01-04 04:32:38,17.6,
2027-01-04 04:33:08,17.6,
2027-01-04 04:33:38,17.7,
2027-01-04 04:34:08,18.0,
2027-01-04 04:34:38,18.2,
2027-01-04 04:35:08,18.3,
2027-01-04 04:35:38,18.4,
2027-01-04 04:36:08,18.5,
2027-01-04 04:36:38,18.4,
2027-01-04 04:37:08,18.2,
2027-01-04 04:37:38,18.1,
2027-01-04 04:38:08,17.9,
2027-01-04 04:38:38,17.7,
2027-01-04 04:39:08,17.5,
2027-01-04 04:39:38,16.5,
2027-01-04 04:40:08,15.5,
2027-01-04 04:40:38,14.7,
2027-01-04 04:41:08,13.9,
2027-01-04 04:41:38,13.1,
2027-01-04 04:42:08,12.2,
2027-01-04 04:42:38,11.7,
2027-01-04 04:43:08,11.9,
2027-01-04 04:43:38,11.9,
2027-01-04 04:44:08,11.8,
2027-01-04 04:44:38,11.5,
2027-01-04 04:45:08,11.4,
2027-01-04 04:45:38,11.2,
2027-01-04 04:46:08,11.0,
2027-01-04 04:46:38,10.9,
2027-01-04 04:47:08,10.9,
2027-01-04 04:47:38,11.0,
2027-01-04 04:48:08,11.1,
2027-01-04 04:48:38,11.3,
2027-01-04 04:49:08,11.6,
2027-01-04 04:49:38,11.8,
2027-01-04 04:50:08,11.7,
2027-01-04 04:50:38,11.9,
2027-01-04 04:51:08,11.9,
2027-01-04 04:51:38,11.7,
2027-01-04 04:52:08,11.4,
2027-01-04 04:52:38,11.2,
2027-01-04 04:53:08,10.4,
2027-01-04 04:53:38,9.9,
2027-01-04 04:54:08,9.3,
2027-01-04 04:54:38,8.7,
2027-01-04 04:55:08,8.3,
2027-01-04 04:55:38,8.1,
2027-01-04 04:56:08,8.1,
2027-01-04 04:56:38,8.3,
2027-01-04 04:57:08,8.5,
2027-01-04 04:57:38,8.5,
2027-01-04 04:58:08,8.5,
2027-01-04 04:58:38,8.6,
2027-01-04 04:59:08,8.3,
2027-01-04 04:59:38,8.2,
2027-01-04 05:00:08,7.9,
2027-01-04 05:00:38,7.8,
2027-01-04 05:01:08,7.7,
2027-01-04 05:01:38,7.6,
2027-01-04 05:02:08,7.6,
2027-01-04 05:02:38,7.8,
2027-01-04 05:03:08,7.9,
2027-01-04 05:03:38,8.2,
2027-01-04 05:04:08,8.3,
2027-01-04 05:04:38,8.6,
2027-01-04 05:05:08,8.6,
2027-01-04 05:05:38,8.6,
2027-01-04 05:06:08,8.5,
2027-01-04 05:06:38,8.2,
2027-01-04 05:07:08,8.0,
2027-01-04 05:07:38,7.9,
2027-01-04 05:08:08,7.7,
2027-01-04 05:08:38,7.7,
2027-01-04 05:09:08,7.6,
2027-01-04 05:09:38,7.6,
2027-01-04 05:10:08,7.8,
2027-01-04 05:10:38,7.6,
2027-01-04 05:11:08,7.4,
2027-01-04 05:11:38,7.0,
2027-01-04 05:12:08,6.8,
2027-01-04 05:12:38,6.3,
2027-01-04 05:13:08,5.8,
2027-01-04 05:13:38,5.4,
2027-01-04 05:14:08,5.2,
2027-01-04 05:14:38,5.1,
2027-01-04 05:15:08,4.9,
2027-01-04 05:15:38,4.7,
2027-01-04 05:16:08,4.7,
2027-01-04 05:16:38,4.7,
2027-01-04 05:17:08,4.7,
2027-01-04 05:17:38,4.7,
2027-01-04 05:18:08,4.9,
2027-01-04 05:18:38,5.0,
2027-01-04 05:19:08,5.1,
2027-01-04 05:19:38,5.1,
2027-01-04 05:20:08,5.2,
2027-01-04 05:20:38,5.1,
2027-01-04 05:21:08,5.0,
2027-01-04 05:21:38,4.2,
2027-01-04 05:22:08,2.3,
2027-01-04 05:22:38,0.5,
2027-01-04 05:23:08,0.0,
2027-01-04 05:23:38,0.0,
2027-01-04 08:04:58,0,
2027-01-04 08:05:28,2.4,
2027-01-04 08:05:58,3.9,
2027-01-04 08:06:28,3.1,
2027-01-04 08:06:58,0.4,
2027-01-04 08:07:28,0,
2027-01-04 08:07:58,0,
2027-01-04 08:08:28,0.2,
2027-01-04 08:08:58,0.0,
2027-01-04 08:09:28,5.7,
2027-01-04 08:09:58,11.8,
2027-01-04 08:10:28,17.6,
2027-01-04 08:10:58,23.4,
2027-01-04 08:11:28,28.0,
2027-01-04 08:11:58,27.8,
2027-01-04 08:12:28,27.7,
2027-01-04 08:12:58,27.6,
2027-01-04 08:13:28,27.7,
2027-01-04 08:13:58,27.8,
2027-01-04 08:14:28,28.1,
2027-01-04 08:14:58,28.3,
2027-01-04 08:15:28,28.4,
2027-01-04 08:15:58,28.7,
2027-01-04 08:16:28,28.6,
2027-01-04 08:16:58,28.7,
2027-01-04 08:17:28,28.5,
2027-01-04 08:17:58,28.3,
2027-01-04 08:18:28,28.1,
2027-01-04 08:18:58,28.0,
2027-01-04 08:19:28,27.3,
2027-01-04 08:19:58,25.7,
2027-01-04 08:20:28,24.2,
2027-01-04 08:20:58,22.9,
2027-01-04 08:21:28,21.6,
2027-01-04 08:21:58,20.4,
2027-01-04 08:22:28,19.1,
2027-01-04 08:22:58,18.8,
2027-01-04 08:23:28,19.0,
2027-01-04 08:23:58,19.0,
2027-01-04 08:24:28,18.8,
2027-01-04 08:24:58,18.7,
2027-01-04 08:25:28,18.6,
2027-01-04 08:25:58,18.3,
2027-01-04 08:26:28,18.1,
2027-01-04 08:26:58,18.1,
2027-01-04 08:27:28,18.0,
2027-01-04 08:27:58,18.0,
2027-01-04 08:28:28,18.1,
2027-01-04 08:28:58,18.3,
2027-01-04 08:29:28,18.5,
2027-01-04 08:29:58,18.8,
2027-01-04 08:30:28,18.8,
2027-01-04 08:30:58,19.1,
2027-01-04 08:31:28,18.9,
2027-01-04 08:31:58,18.8,
2027-01-04 08:32:28,18.7,
2027-01-04 08:32:58,18.5,
2027-01-04 08:33:28,18.2,
2027-01-04 08:33:58,17.7,
2027-01-04 08:34:28,17.2,
2027-01-04 08:34:58,16.8,
2027-01-04 08:35:28,16.4,
2027-01-04 08:35:58,16.3,
2027-01-04 08:36:28,16.1,
2027-01-04 08:36:58,16.1,
2027-01-04 08:37:28,16.3,
2027-01-04 08:37:58,16.4,
2027-01-04 08:38:28,16.4,
2027-01-04 08:38:58,16.4,
2027-01-04 08:39:28,16.3,
2027-01-04 08:39:58,16.1,
2027-01-04 08:40:28,15.8,
2027-01-04 08:40:58,15.7,
2027-01-04 08:41:28,15.6,
2027-01-04 08:41:58,15.4,
2027-01-04 08:42:28,15.5,
2027-01-04 08:42:58,15.6,
2027-01-04 08:43:28,15.7,
2027-01-04 08:43:58,15.8,
2027-01-04 08:44:28,16.1,
2027-01-04 08:44:58,16.3,
2027-01-04 08:45:28,16.4,
2027-01-04 08:45:58,16.4,
2027-01-04 08:46:28,15.9,
2027-01-04 08:46:58,15.0,
2027-01-04 08:47:28,13.9,
2027-01-04 08:47:58,12.8,
2027-01-04 08:48:28,11.9,
2027-01-04 08:48:58,10.9,
2027-01-04 08:49:28,10.0,
2027-01-04 08:49:58,9.5,
2027-01-04 08:50:28,9.0,
2027-01-04 08:50:58,8.7,
2027-01-04 08:51:28,8.3,
2027-01-04 08:51:58,7.9,
2027-01-04 08:52:28,7.6,
2027-01-04 08:52:58,7.0,
2027-01-04 08:53:28,6.4,
2027-01-04 08:53:58,5.8,
2027-01-04 08:54:28,5.1,
2027-01-04 08:54:58,4.9,
2027-01-04 08:55:28,4.7,
2027-01-04 08:55:58,4.6,
2027-01-04 08:56:28,4.5,
2027-01-04 08:56:58,4.5,
2027-01-04 08:57:28,4.6,
2027-01-04 08:57:58,3.3,
2027-01-04 08:58:28,1.5,
2027-01-04 08:58:58,0.0,
2027-01-04 08:59:28,0.0,
2027-01-04 08:59:58,0.0,
,,reset
2000-01-01 01:12:05,0.0,
2000-01-01 01:12:35,6.6,
2000-01-01 01:13:05,12.7,
2000-01-01 01:13:35,18.5,
2000-01-01 01:14:05,23.6,
2000-01-01 01:14:35,23.5,
2000-01-01 01:15:05,23.2,
2000-01-01 01:15:35,23.0,
2000-01-01 01:16:05,23.0,
2000-01-01 01:16:35,23.0,
2000-01-01 01:17:05,23.1,
2000-01-01 01:17:35,23.3,
2000-01-01 01:18:05,23.4,
2000-01-01 01:18:35,23.6,
2000-01-01 01:19:05,23.9,
2000-01-01 01:19:35,24.0,
2000-01-01 01:20:05,24.0,
2000-01-01 01:20:35,24.3,
2000-01-01 01:21:05,25.5,
2000-01-01 01:21:35,26.7,
2000-01-01 01:22:05,27.9,
2000-01-01 01:22:35,29.0,
2000-01-01 01:23:05,30.3,
2000-01-01 01:23:35,31.5,
2000-01-01 01:24:05,32.0,
2000-01-01 01:24:35,32.2,
2000-01-01 01:25:05,32.4,
2000-01-01 01:25:35,32.6,
2000-01-01 01:26:05,32.2,
2000-01-01 01:26:35,30.9,
2000-01-01 01:27:05,29.6,
2000-01-01 01:27:35,28.3,
2000-01-01 01:28:05,26.7,
2000-01-01 01:28:35,25.1,
2000-01-01 01:29:05,23.1,
2000-01-01 01:29:35,21.9,
2000-01-01 01:30:05,21.0,
2000-01-01 01:30:35,20.2,
2000-01-01 01:31:05,19.6,
2000-01-01 01:31:35,18.9,
2000-01-01 01:32:05,18.4,
2000-01-01 01:32:35,18.0,
2000-01-01 01:33:05,17.5,
2000-01-01 01:33:35,17.1,
2000-01-01 01:34:05,16.6,
2000-01-01 01:34:35,15.8,
2000-01-01 01:35:05,15.1,
2000-01-01 01:35:35,14.6,
2000-01-01 01:36:05,14.3,
2000-01-01 01:36:35,13.8,
2000-01-01 01:37:05,13.4,
2000-01-01 01:37:35,12.8,
2000-01-01 01:38:05,12.5,
2000-01-01 01:38:35,12.1,
2000-01-01 01:39:05,12.0,
2000-01-01 01:39:35,12.0,
2000-01-01 01:40:05,12.3,
2000-01-01 01:40:35,12.3,
2000-01-01 01:41:05,12.6,
2000-01-01 01:41:35,12.7,
2000-01-01 01:42:05,12.6,
2000-01-01 01:42:35,12.7,
2000-01-01 01:43:05,12.5,
2000-01-01 01:43:35,12.2,
2000-01-01 01:44:05,12.1,
2000-01-01 01:44:35,11.9,
2000-01-01 01:45:05,11.7,
2000-01-01 01:45:35,11.7,
2000-01-01 01:46:05,11.7,
2000-01-01 01:46:35,11.8,
2000-01-01 01:47:05,12.1,
2000-01-01 01:47:35,12.3,
2000-01-01 01:48:05,12.4,
2000-01-01 01:48:35,12.6,
2000-01-01 01:49:05,12.7,
2000-01-01 01:49:35,12.7,
2000-01-01 01:50:05,12.6,
2000-01-01 01:50:35,12.5,
2000-01-01 01:51:05,12.1,
2000-01-01 01:51:35,12.0,
2000-01-01 01:52:05,11.7,
2000-01-01 01:52:35,11.4,
2000-01-01 01:53:05,11.0,
2000-01-01 01:53:35,10.7,
2000-01-01 01:54:05,10.4,
2000-01-01 01:54:35,10.3,
2000-01-01 01:55:05,10.0,
2000-01-01 01:55:35,9.9,
2000-01-01 01:56:05,9.7,
2000-01-01 01:56:35,9.2,
2000-01-01 01:57:05,8.8,
2000-01-01 01:57:35,8.2,
2000-01-01 01:58:05,7.5,
2000-01-01 01:58:35,6.8,
2000-01-01 01:59:05,6.3,
2000-01-01 01:59:35,5.7,
2000-01-01 02:00:05,5.3,
2000-01-01 02:00:35,4.9,
2000-01-01 02:01:05,4.9,
2000-01-01 02:01:35,5.1,
2000-01-01 02:02:05,5.2,
2000-01-01 02:02:35,5.3,
2000-01-01 02:03:05,5.4,
2000-01-01 02:03:35,5.0,
2000-01-01 02:04:05,3.0,
2000-01-01 02:04:35,0.9,
2000-01-01 02:05:05,0.0,
2000-01-01 02:05:35,0.0,
2000-01-01 02:06:05,0.0,
2000-01-01 04:44:35,0.0,
2000-01-01 04:45:05,4.9,
2000-01-01 04:45:35,10.8,
2000-01-01 04:46:05,16.6,
2000-01-01 04:46:35,22.8,
2000-01-01 04:47:05,27.0,
2000-01-01 04:47:35,27.2,
2000-01-01 04:48:05,27.4,
2000-01-01 04:48:35,27.5,
2000-01-01 04:49:05,27.7,
2000-01-01 04:49:35,27.8,
2000-01-01 04:50:05,27.8,
2000-01-01 04:50:35,27.6,
2000-01-01 04:51:05,27.6,
2000-01-01 04:51:35,27.3,
2000-01-01 04:52:05,27.0,
2000-01-01 04:52:35,26.9,
2000-01-01 04:53:05,26.8,
2000-01-01 04:53:35,26.8,
2000-01-01 04:54:05,26.8,
2000-01-01 04:54:35,27.0,
2000-01-01 04:55:05,27.2,
2000-01-01 04:55:35,27.5,
2000-01-01 04:56:05,27.6,
2000-01-01 04:56:35,27.7,
2000-01-01 04:57:05,27.8,
2000-01-01 04:57:35,27.8,
2000-01-01 04:58:05,27.6,
2000-01-01 04:58:35,27.5,
2000-01-01 04:59:05,27.2,
2000-01-01 04:59:35,27.0,
2000-01-01 05:00:05,26.9,
2000-01-01 05:00:35,26.7,
2000-01-01 05:01:05,26.8,
2000-01-01 05:01:35,26.8,
2000-01-01 05:02:05,26.5,
2000-01-01 05:02:35,26.3,
2000-01-01 05:03:05,26.1,
2000-01-01 05:03:35,26.0,
2000-01-01 05:04:05,25.8,
2000-01-01 05:04:35,25.3,
2000-01-01 05:05:05,25.3,
2000-01-01 05:05:35,25.1,
2000-01-01 05:06:05,24.8,
2000-01-01 05:06:35,24.6,
2000-01-01 05:07:05,24.5,
2000-01-01 05:07:35,24.4,
2000-01-01 05:08:05,24.3,
2000-01-01 05:08:35,24.3,
2000-01-01 05:09:05,24.4,
2000-01-01 05:09:35,24.6,
2000-01-01 05:10:05,24.9,
2000-01-01 05:10:35,25.1,
2000-01-01 05:11:05,25.2,
2000-01-01 05:11:35,25.3,
2000-01-01 05:12:05,25.4,
2000-01-01 05:12:35,25.2,
2000-01-01 05:13:05,25.1,
2000-01-01 05:13:35,24.9,
2000-01-01 05:14:05,23.9,
2000-01-01 05:14:35,22.9,
2000-01-01 05:15:05,21.9,
2000-01-01 05:15:35,21.1,
2000-01-01 05:16:05,20.4,
2000-01-01 05:16:35,19.7,
2000-01-01 05:17:05,19.2,
2000-01-01 05:17:35,19.4,
2000-01-01 05:18:05,19.6,
2000-01-01 05:18:35,19.8,
2000-01-01 05:19:05,19.7,
2000-01-01 05:19:35,19.7,
2000-01-01 05:20:05,19.6,
2000-01-01 05:20:35,19.4,
2000-01-01 05:21:05,19.2,
2000-01-01 05:21:35,18.9,
2000-01-01 05:22:05,18.8,
2000-01-01 05:22:35,18.7,
2000-01-01 05:23:05,18.8,
2000-01-01 05:23:35,18.8,
2000-01-01 05:24:05,19.0,
2000-01-01 05:24:35,19.3,
2000-01-01 05:25:05,19.4,
2000-01-01 05:25:35,19.6,
2000-01-01 05:26:05,19.7,
2000-01-01 05:26:35,19.6,
2000-01-01 05:27:05,18.9,
2000-01-01 05:27:35,18.1,
2000-01-01 05:28:05,17.4,
2000-01-01 05:28:35,16.6,
2000-01-01 05:29:05,15.7,
2000-01-01 05:29:35,15.1,
2000-01-01 05:30:05,14.1,
2000-01-01 05:30:35,13.3,
2000-01-01 05:31:05,12.3,
2000-01-01 05:31:35,11.6,
2000-01-01 05:32:05,10.7,
2000-01-01 05:32:35,10.0,
2000-01-01 05:33:05,9.1,
2000-01-01 05:33:35,8.2,
2000-01-01 05:34:05,7.1,
2000-01-01 05:34:35,5.9,
2000-01-01 05:35:05,5.3,
2000-01-01 05:35:35,5.3,
2000-01-01 05:36:05,5.1,
2000-01-01 05:36:35,5.0,
2000-01-01 05:37:05,4.9,
2000-01-01 05:37:35,4.9,
2000-01-01 05:38:05,3.9,
2000-01-01 05:38:35,2.1,
2000-01-01 05:39:05,0.2,
2000-01-01 05:39:35,0.0,
2000-01-01 05:40:05,0.0,
